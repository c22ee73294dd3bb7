// What stands for a thing on a card or a row.
import icons { Icon }
import ../../share/item { Category }

pub table icon_for(category: Category) -> icons.Drawing {
  :furniture   => icons.armchair
  :kitchen     => icons.cooking_pot
  :kids        => icons.baby
  :clothes     => icons.shirt
  :books       => icons.book_open
  :electronics => icons.tv
  :garden      => icons.sprout
  :sports      => icons.bike
  :other       => icons.gift
}

pub view Picture(category: Category, is_small: Bool = false) {
  <div class="picture picture-{category.name}" class.thumbnail={is_small}>
    <Icon name={icon_for(category)} class="drawing"/>
  </div>
}
