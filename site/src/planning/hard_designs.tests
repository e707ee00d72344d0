// Looks up the designs in hard_designs.txt, which says what's hard about each.
import ../rules/design { Design }
import ../rules/samples { design_of }

const listing: Str = embed "hard_designs.txt"

pub type Hard =
  | crowded_at_30
  | crowded_at_45
  | hard_passage_at_120
  | hard_passage_at_30
  | fragile_last_note
  | long_way_back

pub fn Hard.design(self) -> Design {
  line =
    listing.lines().first_where(it => it.starts_with("{@name} ")) else panic("{@name} isn't listed")
  design_of(line.cut(' ').1 else "")
}
