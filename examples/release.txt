┏━━━━━━━━━━━━━━━━━━━━━━┓
┃ ⠁⠿⣿ NÉON DRIFT ★ ⣿⠿⠁ ┃
┡━━━━━━━┯━━━━━━━━━━━━━━┩
│ code  │ Bjørn ╳ Zoë  │
├┄┄┄┄┄┄┄┼┄┄┄┄┄┄┄┄┄┄┄┄┄┄┤
│ music │ “猫”         │
╰───────┴──────────────╯
