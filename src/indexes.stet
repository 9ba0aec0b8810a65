// Places in a list, for code that sorts or shares out the places and not the items.

pub fn all_indexes(count: Size) -> List<Size> {
  claim result.size == count and every place, index in result { index == place }
  claim every index in 0..count { result.count_of(index) == 1 }

  List.filled_by(count, index => Size(index))
}
