import ./helpers { command_of }

expect command_of("  EAT the,  Cat's  ") == :eat(["the", "Cat's"])
expect command_of("eat cafe\u{301}") == :eat(["café"])
expect command_of("eat 12") fails :eat_what
expect command_of("go North") == :go("North")
expect command_of("go two words") fails :go_where
expect command_of("down") == :move(:down, 1)
expect command_of("Left 3") == :move(:left, 3)
expect command_of(each("up 0", "up -1", "up a bit", "up 99999999999999999999")) fails :how_far
expect command_of("Sleep") == :sleep
expect command_of("") == :look
expect command_of("e cat") == :eat(["cat"]) and command_of("g cat") == :go("cat")

expect ["s", "z", "?", "q", "exit"].map(line => command_of(line))
  == [:sniff, :sleep, :help, :quit, :quit]

expect command_of("quit it") fails :unknown
expect command_of("dance") fails :unknown
expect command_of(" SAVE\tPip2 ") == :save("pip2")
expect command_of("save {"Z".repeat(20)}") == :save("z".repeat(20))

expect command_of("save {each("", "z".repeat(21), "a b", "a.b", "../a", "é", "ﬁn", "\u{212a}")}")
  == :save(none)

expect command_of(each("spit e", " SPIT \t E ", "spit e\u{200d}", "spit \u{200e} e")) == :spit('e')
expect command_of("spit {each("é", "É", "E\u{301}")}") == :spit('é')
expect command_of("spit İ") == :spit('i') and command_of("spit ς") == :spit('σ')

expect command_of(
  "spit {each("", "ca", "c a", "ee", "3", "e3", "e.", `"e"`, "ﬁ", "q\u{301}", "\u{3164}")}"
) fails :spit_what
