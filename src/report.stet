// Words what the command prints for a file that has no mistakes.
import ./lineage { Dish, Lineage }
import ./tree

pub fn write(lineage: Lineage) -> Text {
  var text = tree.draw(lineage, id => describe_dish(lineage.dishes[id]))
  text.add("{lineage.dishes.size.with_noun("dish", "dishes")}\n")
  text
}

fn describe_dish(dish: Dish) -> Text { "{dish.name}  {dish.date}" }
