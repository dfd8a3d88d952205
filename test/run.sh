#!/bin/sh
# Runs the built program, $PROGRAM, on real files. It starts in an empty folder.
set -eu

"$PROGRAM" create tv
cat > favorites.jsonl <<'END'
{"id":"st","title":"Stranger Things","score":95}
{"id":"su","title":"Succession","score":90}
{"id":"se","title":"Severance","score":80}
END
"$PROGRAM" add tv favorites.jsonl
echo '{"id":"st","withdraw":true}' | "$PROGRAM" add tv

printf '90\tsu\tSuccession\n80\tse\tSeverance\n' > expected
"$PROGRAM" suggest tv s > out
diff expected out
