#!/bin/sh
# Wasm has far less stack than a native test does.
exec stet test --wasm tests/deep.tests
