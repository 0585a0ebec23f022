#!/bin/sh
# Checks that README.md's example prints what README.md says that it does.
set -e
fenced() { sed -n "/^\`\`\`$1\$/,/^\`\`\`\$/{/^\`\`\`/!p;}" README.md; }

mkdir -p tmp
fenced stet | sed 's|weather/symheap|symheap|' > tmp/readme.stet
stet run tmp/readme.stet > tmp/readme.out
fenced text | diff - tmp/readme.out
