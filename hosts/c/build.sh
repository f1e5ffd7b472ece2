# Sourced by the scripts in test/. It builds the library in $out, and defines `compile`.
stet build --lib c beds.stet -o $out

compile() {
  name=$1
  shift
  cc -O2 -Wall -Wextra -iquote $out "hosts/c/$name.c" "$@" $out/beds_rt.c $out/libbeds.a \
    -pthread -o "$out/$name"
}
