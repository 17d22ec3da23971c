#!/bin/sh
# Runs the wide request as JavaScript, where comparing shared lists costs more than it does natively.
exec stet run --js test/wide_request.stet
