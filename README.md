# keytone
A library for C that finds telephone keypad tones in live audio, hands over their digits, and
replaces the tones with a neutral beep.
