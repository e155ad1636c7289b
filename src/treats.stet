// The adjectives that a worm counts as treats.

pub const adjectives: List<Text> = list_words("""
  able afraid amber ancient angry anxious awful bad bare beautiful big bitter black bleak blue bold
  brave brief bright brisk brittle broad brown busy calm careful cheerful clean clear clever clumsy
  cold cool cosy cozy crimson crisp crooked cruel curious damp dark dear deep delicate delicious
  dim dirty distant dizzy dreadful dreary drowsy dry dull dusty eager easy elegant empty enormous
  faint fair faithful famous fancy fat fierce fine foggy foolish fresh friendly frosty full funny
  fuzzy gentle giddy glad gloomy glorious golden good graceful grand gray great greedy green grey
  grim grumpy handsome happy hard heavy hidden high hollow honest hot huge humble hungry icy idle
  invisible jolly juicy keen large lazy little lonely long loud lovely low lucky mad mellow merry
  mighty mild misty modest mossy muddy mysterious narrow neat nervous new nice nimble noble odd old
  pale peculiar pink plain pleasant plump polite poor pretty proud pure purple quaint quick quiet
  rare red rich ripe rosy rough round rusty sad salty scarlet secret shabby sharp shiny short shy
  sick silent silly silver simple sleepy slow sly small smooth snug soft solemn sour splendid steep
  stern sticky stormy stout strange strong stubborn sudden sunny sweet swift tall tender terrible
  thick thin tidy timid tiny tired true ugly vast velvet warm weak weary wet white wicked wide wild
  wise witty wonderful wooden woolly yellow young zany
  """)

const treats = Set.of(adjectives)

fn list_words(text: Str) -> List<Text> { text.words().map(word => Text(word)) }

pub fn is_treat(name: Str) -> Bool { treats.has(name) }

expect is_treat("able") and is_treat("zany") and not is_treat("the")
expect adjectives.is_sorted() and treats.size == adjectives.size
