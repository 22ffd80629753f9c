// Finds telephone keypad tones in live audio, hands over their digits, and beeps them out.
