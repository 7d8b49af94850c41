// What the page says.

const boat_names: List<Text> = ["Puffin", "Selkie", "Marigold", "Tern"]

pub fn boat_name(boat: Int) -> Text { boat_names[boat] }
