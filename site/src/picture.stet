// A post's photo, or else a drawing for its category.
import icons { Icon }
import ../../share/item { Category }

pub table icon_for(category: Category) -> icons.Drawing {
  :furniture   => icons.armchair
  :kitchen     => icons.cooking_pot
  :kids        => icons.baby
  :clothes     => icons.shirt
  :books       => icons.book_open
  :electronics => icons.tv
  :garden      => icons.sprout
  :sports      => icons.bike
  :other       => icons.gift
}

pub view Picture(id: Str, photo_version: Text?, category: Category, is_small: Bool = false) {
  <div class="picture picture-{category.name}" class.thumbnail={is_small}>
    if photo_version is some(version) {
      <img src="/photos/{id}?v={version}" alt="" loading="lazy"/>
    } else {
      <Icon name={icon_for(category)} class="drawing"/>
    }
  </div>
}
