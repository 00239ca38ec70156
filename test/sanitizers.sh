#!/bin/sh
# Runs the C writer and reader on generated and damaged files, under ASan and UBSan.
# To search further by hand, run it from an empty folder with other values of FILES and SEED.
set -eu

here=$(dirname "$0")

# Older versions of ASan can collide with a program that's loaded at a random address.
compile() { "${CC:-cc}" -g -O1 -no-pie -fsanitize=address,undefined -fno-sanitize-recover=all "$@"; }

echo 'int main(void) { return 0; }' > probe.c
if ! { compile probe.c -o probe && ./probe; }; then
  echo "the C compiler's sanitizers don't work here" > "$SKIP_FILE"
  exit 0
fi

compile -I"$here/../legacy" "$here"/../legacy/*.c "$here/fuzz_legacy.c" -o fuzz_legacy
./fuzz_legacy "${FILES:-20000}" "${SEED:-1}"
