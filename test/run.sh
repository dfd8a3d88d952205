#!/bin/sh
# Runs the built program, $PROGRAM, on real files. It starts in an empty folder.
set -eu

"$PROGRAM" create tv
cat > favorites.jsonl <<'END'
{"id":"st","title":"Stranger Things","score":95}
{"id":"su","title":"Succession","score":90}
{"id":"se","title":"Severance","score":80}
{"end":true}
END
"$PROGRAM" add tv --whole favorites.jsonl
echo '{"id":"st","withdraw":true}' | "$PROGRAM" add tv

# This pipe closes before an end line, so Succession stays.
status=0
echo '{"id":"su","withdraw":true}' | "$PROGRAM" add tv --whole 2> error || status=$?
[ "$status" = 1 ]
[ "$(cat error)" = "titles: the batch has no end line" ]

printf '90\tsu\tSuccession\n80\tse\tSeverance\n' > expected
"$PROGRAM" suggest tv s > out
diff expected out
