// Which shows a search suggests, and in what order (rules 1 to 3 and 9 of NOTES.md). Larger stores
// are searched in ../search.tests.
import random
import server/scenarios
import ../helpers { put }
import ../model { Model }
import ./harness {
  add_batch, batch_text, output_of, printed, score_line, updates, waste_by_segment, with_store,
}

test "suggestions follow the batches that are added" with scenarios {
  with_store([], () => {
    expect output_of("suggest tv s") == ""
    expect output_of("add tv favorites") == "sealed segment 1: 4 shows, 0 withdrawals\n"
    expect output_of("suggest tv s -n 2") == "95\tst\tStranger Things\n90\tsu\tSuccession\n"
    expect output_of("suggest tv 'LA C'") == "85\tmh\tMoney Heist\n"

    expect output_of("add tv", input: updates) == "sealed segment 2: 2 shows, 1 withdrawal\n"
    expect output_of("suggest tv s")
      == "80\tse\tSeverance\n80\ttng\tStar Trek: The Next Generation\n40\tst\tStranger Things\n"
    expect output_of("suggest tv '' -n 1") == "85\tmh\tMoney Heist\n"
    expect output_of("suggest tv -- -s") == ""
    expect output_of("suggest tv '' --limit=1") == "85\tmh\tMoney Heist\n"
  })
}

test "ten shows are suggested by score, then by title, spelling and id" with scenarios {
  with_store([], () => {
    expect add_batch([
      put("us", "The Office", 50),
      put("e1", "Élite", 50),
      put("zo", "Zorro", Int.min_value()),
      put("an", "Andor", 90),
      put("alf", "alf", 50),
      put("uk", "The Office", 50),
      put("ar", "Arcane", 80),
      put("ae", "Æon Flux", 50),
      put("e2", "Elite", 50),
      put("lo", "Lost", -9),
      put("li", "Lindenstraße", 40),
      put("ad", "Adolescence", 50),
      put("oz", "Oz", 0),
      put("su", "Succession", Int.max_value()),
    ]) == "sealed segment 1: 14 shows, 0 withdrawals\n"

    withdrawals = batch_text([:withdraw("an"), :withdraw("lo"), :withdraw("nobody")])
    expect output_of("add tv", input: "{withdrawals}\n{score_line("ar", -5)}\n")
      == "sealed segment 2: 1 show, 3 withdrawals\n"

    expect output_of("suggest tv ''").lines() == [
      "9223372036854775807\tsu\tSuccession",
      "50\tad\tAdolescence",
      "50\tae\tÆon Flux",
      "50\talf\talf",
      "50\te2\tElite",
      "50\te1\tÉlite",
      "50\tuk\tThe Office",
      "50\tus\tThe Office",
      "40\tli\tLindenstraße",
      "0\toz\tOz",
    ]
    expect output_of("segments tv").lines() == [
      "segment 1: 14 shows, 0 withdrawals, 892 bytes, waste 2",
      "segment 2: 1 show, 3 withdrawals, 194 bytes, waste 0",
    ]

    expect output_of("merge tv -n 1") == "merged 1 into segment 3: 11 shows, 0 withdrawals\n"
    expect output_of("suggest tv LINDENSTRASS") == "40\tli\tLindenstraße\n"
  })
}

test "suggestions match the model's, through any batches and merges" (seed: u64) with scenarios {
  set_time_limit(120s)
  with_store([], () => {
    var rng = random.new(seed), expected = Model()
    for _ in 0..10 {
      if rng.below(3) == 0 {
        _ = output_of("merge tv -n {1 + rng.below(3)}")
      } else {
        changes = model.random_batch(edit rng)
        _ = add_batch(changes)
        expected.apply(changes)
      }

      prefix = model.prefixes[rng.below(model.prefixes.size)]
      limit = [2, 100][rng.below(2)]
      expect output_of("suggest tv '{prefix}' -n {limit}")
        == printed(expected.suggest(prefix, limit))
    }
  })
}

test "with --words, a show is found by any word of its current names" with scenarios {
  with_store([], () => {
    expect output_of("suggest tv o --words") == ""
    expect add_batch([
      put("got", "Game of Thrones", 99),
      put("bb", "Breaking Bad", 95),
      put("off", "The Office", 90),
      put("ga", "Grey’s Anatomy", 85),
      put("sin", "Sinbad", 80),
      put("oz", "Oz", 70),
      put("lo", "Law & Order", 70),
      put("obx", "Outer Banks", 70),
      put("mh", "Money Heist", 65, ["La casa de papel"]),
      put("bs", "Bad Sisters", 60),
      put("tbb", "Star Wars: The Bad Batch", 60, ["The Bad Batch"]),
      put("mash", "M*A*S*H", 50),
      put("sara", "Who Killed Sara?", 40, ["¿Quién mató a Sara?"]),
      put("sm", "Spider-Man", 30),
    ]) == "sealed segment 1: 14 shows, 0 withdrawals\n"

    expect output_of("suggest tv o --words")
      == "90\toff\tThe Office\n70\tlo\tLaw & Order\n70\tobx\tOuter Banks\n70\toz\tOz\n"
    expect output_of("suggest tv --words -n 5 -- -s").lines() == [
      "80\tsin\tSinbad",
      "60\tbs\tBad Sisters",
      "60\ttbb\tStar Wars: The Bad Batch",
      "50\tmash\tM*A*S*H",
      "40\tsara\tWho Killed Sara?",
    ]
    expect output_of("suggest tv 'LAW ANDO' --words") == "70\tlo\tLaw & Order\n"
    expect output_of("suggest tv papel --limit=1 --words") == "65\tmh\tMoney Heist\n"
    expect output_of("suggest tv 'heist la' --words") == ""

    expect add_batch([
      :withdraw("bb"),
      put("bs", "Sisters", 60),
      put("tbb", "Star Wars: The Bad Batch", 20, ["The Bad Batch"]),
      put("be", "Bad Education", 10),
    ]) == "sealed segment 2: 3 shows, 1 withdrawal\n"

    expect output_of("suggest tv bad --words")
      == "20\ttbb\tStar Wars: The Bad Batch\n10\tbe\tBad Education\n"
    expect waste_by_segment() == "1:3 2:0"
    expect output_of("suggest tv bad") == "10\tbe\tBad Education\n"
    expect waste_by_segment() == "1:4 2:0"
  })
}

test "typed text with no word in it matches as it does without --words" with scenarios {
  with_store([], () => {
    _ = add_batch([put("a", "¿Quién?", 3), put("b", "Y ¿qué?", 2), put("c", "&?", 1)])
    expect output_of("suggest tv ¿ --words") == "3\ta\t¿Quién?\n"
    for typed in ["", "\u{301}", "&", "?", " "] {
      expect output_of("suggest tv '{typed}' --words") == output_of("suggest tv '{typed}'")
    }
  })
}

// Checks that a store with just this title finds it, and prints it as it was given.
fn check_found(title: Str, typed: Str) {
  with_store([], () => {
    _ = add_batch([put("a", title, 1)])
    expect output_of("suggest tv \"{typed}\" {each("", "--words")}") == "1\ta\t{title}\n"
  })
}

test "a full-width sign, a low quote and a long dash match their plain forms" with scenarios {
  (title, typed) =
    each(("￥マネーの虎", "¥マネ"), ("Die ‚Titanic‘", "die 't"), ("相棒―劇場版", "相棒-"))
  check_found(title, typed)
}

test "a byte-order mark or a variation selector doesn't hide a show" with scenarios {
  (title, typed) = each(("\u{feff}Fauda", "fauda"), ("葛\u{e0100}城", "葛城"))
  check_found(title, typed)
}

test "unseen characters and plain forms change neither matches nor ties" with scenarios {
  with_store([], () => {
    expect add_batch([
      put("a13", "Apollo\u{2007}13", 70),
      put("a11", "\u{feff}Apollo 11", 70),
      put("a12", "Apollo\u{2009}1\u{fe0f}\u{20e3}2\u{fe0f}\u{20e3}", 70),
      put("a14", "Apollo 14", 70),
      put("a18", "Apollo\u{200b} 18", 90),
      put("kr", "Die ‚￥―Krise‘", 60),
      put("fr", "Die '¥-Frage'", 50),
      put("ka", "探偵 葛\u{e0100}城", 40),
      put("kb", "葛城事件", 30),
    ]) == "sealed segment 1: 9 shows, 0 withdrawals\n"

    expect output_of("suggest tv 'apollo 1'").lines() == [
      "70\ta11\t\u{feff}Apollo 11",
      "70\ta12\tApollo\u{2009}1\u{fe0f}\u{20e3}2\u{fe0f}\u{20e3}",
      "70\ta13\tApollo\u{2007}13",
      "70\ta14\tApollo 14",
    ]
    expect output_of("suggest tv 'di\u{200e}e \u{201b}¥\u{fe63}'")
      == "60\tkr\tDie ‚￥―Krise‘\n50\tfr\tDie '¥-Frage'\n"
    expect output_of("suggest tv 葛城 --words") == "40\tka\t探偵 葛\u{e0100}城\n30\tkb\t葛城事件\n"
  })
}
