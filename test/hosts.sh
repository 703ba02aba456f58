#!/bin/sh
# Builds the library for C++, and runs the C++ programs. It runs in the package's folder.
set -eu

stet build --lib c navhistory.stet -o dist/c

# Builds hosts/cpp/NAME.cpp as dist/NAME, with any further flags.
build() {
  name=$1
  shift
  cc "$@" -c dist/c/navhistory_rt.c -o "dist/${name}_rt.o"
  c++ -std=c++17 -Wall -Wextra -Werror -fvisibility=hidden "$@" -isystem dist/c \
    "hosts/cpp/$name.cpp" "dist/${name}_rt.o" dist/c/libnavhistory.a -pthread -o "dist/$name"
}

# The sanitizers catch a reply that's leaked, or freed twice.
build tests -g -fsanitize=address,undefined -fno-sanitize-recover=all
dist/tests

# Prints README.md's block of code in this language.
readme_block() {
  awk -v opening='```'"$1" '/^```/ { is_inside = ($0 == opening); next } is_inside' README.md
}

build example
dist/example > dist/example.txt
readme_block cpp | diff - hosts/cpp/example.cpp
readme_block text | diff - dist/example.txt

build demo
dist/demo > dist/demo.txt
diff hosts/cpp/demo.txt dist/demo.txt

build large -O2
dist/large

build growth -O2
dist/growth

build limit -O2
dist/limit

build nesting -O2
dist/nesting
