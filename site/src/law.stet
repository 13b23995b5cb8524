// A kingdom's law of succession. The page displays it from the same value that decides the heir.

pub const age_of_majority = 16
pub const age_of_retirement = 50

pub table Preference | article: Str {
  nearest            | "The nearest in blood comes first, and between equals, the elder."
  eldest             | "The eldest comes first."
  youngest           | "The youngest comes first."
  longest_nose       | "The longest nose comes first, and between equals, the elder."
}

// Those whom a kingdom passes over, besides those whom every kingdom does.
pub table Custom | article: Str {
  no_children    | "Nobody under 16 may succeed."
  no_elders      | "Nobody of 50 or more may succeed."
  no_spouses     | "Nobody who has ever married may succeed."
  alternation    | "A queen must follow a king, and a king a queen."
}

pub data Law { reach: Int, preference: Preference, custom: Custom? = none }

pub fn Law.named_age(self) -> Int? {
  match @custom {
    some(:no_children) => age_of_majority
    some(:no_elders) => age_of_retirement
    else => none
  }
}

pub fn Law.articles(self) -> List<Text> {
  var articles: List<Text> = [
    "The crown passes to living kin within {@reach} steps of the monarch.",
    @preference.article,
  ]
  if @custom is some(custom) { articles.push(custom.article) }
  articles.push("Whoever abdicates or marries abroad may never succeed.")
  articles
}

test "a law's articles give its reach, its order and its custom" {
  law = Law { reach: 3, preference: :youngest, custom: :no_children }
  expect law.articles() == [
    "The crown passes to living kin within 3 steps of the monarch.",
    "The youngest comes first.",
    "Nobody under {age_of_majority} may succeed.",
    "Whoever abdicates or marries abroad may never succeed.",
  ]
}

test "each order of preference has its own words" {
  expect Preference.all.map(it => "{it.name}: {it.article}") == [
    "nearest: The nearest in blood comes first, and between equals, the elder.",
    "eldest: The eldest comes first.",
    "youngest: The youngest comes first.",
    "longest_nose: The longest nose comes first, and between equals, the elder.",
  ]
}

test "each custom has its own words" {
  expect Custom.all.map(it => "{it.name}: {it.article}") == [
    "no_children: Nobody under {age_of_majority} may succeed.",
    "no_elders: Nobody of {age_of_retirement} or more may succeed.",
    "no_spouses: Nobody who has ever married may succeed.",
    "alternation: A queen must follow a king, and a king a queen.",
  ]
}
