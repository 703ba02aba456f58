#!/bin/sh
# Builds the library for C++, and runs the C++ programs. It runs in the package's folder.
set -eu

stet build --lib c navhistory.stet -o dist/c

# Builds hosts/cpp/NAME.cpp as dist/NAME, with any further flags.
build() {
  name=$1
  shift
  cc "$@" -c dist/c/navhistory_rt.c -o "dist/${name}_rt.o"
  c++ -std=c++17 -Wall -Wextra -Werror -fvisibility=hidden "$@" -isystem dist/c \
    "hosts/cpp/$name.cpp" "dist/${name}_rt.o" dist/c/libnavhistory.a -pthread -o "dist/$name"
}

# The sanitizers catch a reply that's leaked, or freed twice.
build tests -g -fsanitize=address,undefined -fno-sanitize-recover=all
dist/tests

build demo
dist/demo > dist/demo.txt
diff hosts/cpp/demo.txt dist/demo.txt

build large -O2
dist/large

build growth -O2
dist/growth

build limit -O2
dist/limit

build nesting -O2
dist/nesting
