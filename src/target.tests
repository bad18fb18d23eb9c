expect Target.from_chars(['-', '|']) is none
expect Target.from_chars([' ', '?'])?.placeholder() == '?'
expect Target.from_chars([' ', '-'])?.placeholder() == ' '
