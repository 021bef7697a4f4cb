// The lesson says so in words.
expect fragment.candidates() == [6, 8]
