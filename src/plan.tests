// README.md gives this number. test/effort.stet checks what it buys.
expect default_effort == 20_000_000
