// What a head can want for lunch.
pub table Lunch | label: Str | color: Literal {
  pizza         | "Pizza"    | "#ee7a57"
  noodles       | "Noodles"  | "#f5c64f"
  salad         | "Salad"    | "#b5d765"
  sushi         | "Sushi"    | "#7cc3e0"
  cake          | "Cake"     | "#f4a6c3"
  hero          | "Hercules" | "#ac92dc"
}

// The next dish on the menu, which goes round.
pub fn Lunch.next(self) -> Lunch {
  claim result != self

  Lunch.all[(Int(self) + 1) % Lunch.all.size]
}

expect Lunch.all.map(lunch => lunch.next()) == [:noodles, :salad, :sushi, :cake, :hero, :pizza]
