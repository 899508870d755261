// What the heads have to say about lunch.
import ./lunch { Lunch }

pub fn remarks(lunch: Lunch) -> [Str; 5] {
  match lunch {
    :pizza => [
      "One slice each. How many are we?",
      "Pizza! PIZZA!",
      "Pineapple is a hero's topping.",
      "I'll eat the crusts. All of them.",
      "Do they deliver to swamps?",
    ]
    :noodles => [
      "Sluuuurp.",
      "They remind me of us.",
      "Ramen. It's a long way down.",
      "Was that a noodle, or a neck?",
      "Extra broth, please.",
    ]
    :salad => [
      "Some of us are watching our waist.",
      "We do share one stomach, you know.",
      "Dressing on the side.",
      "I simply adore kale.",
      "Just a leaf for me.",
    ]
    :sushi => [
      "Technically, we live in a fish pond.",
      "I've read the reviews. Sushi.",
      "Who holds the chopsticks?",
      "The data favor salmon.",
      "Omakase, obviously.",
    ]
    :cake => [
      "It's always somebody's birthday!",
      "Cake is a lunch.",
      "With sprinkles!",
      "I was born a minute ago. Cake?",
      "Let us eat cake.",
    ]
    :hero => [
      "I say we eat the one with the sword.",
      "Hercules. Medium rare.",
      "Come a little closer.",
      "Heroes are high in iron.",
      "That lion skin is just a wrapper.",
    ]
  }
}

// What a head says when the sword is over it.
pub table plea(lunch: Lunch) -> Str {
  :pizza   => "Slice the pizza, not me!"
  :noodles => "Use your noodle!"
  :salad   => "Lettuce talk about this."
  :sushi   => "This is a raw deal."
  :cake    => "Cut the cake instead!"
  :hero    => "I was joking about eating you!"
}
