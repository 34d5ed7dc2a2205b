// The list of hills.
import ./rules/hills { Hill, HillId, Original, originals }

pub live hills = originals

pub fn find(id: HillId) -> Hill? { @hills.first_where(hill => hill.id == id) }

// Returns Home Farm if no hill has that name.
pub fn named(name: Str) -> Hill {
  @hills.first_where(hill => hill.id.name() == name) else Original.home_farm.hill()
}

pub fn place_of(id: HillId) -> Int? { @hills.find_where(hill => hill.id == id) }

pub fn after(id: HillId) -> Hill? { @hills.get((try place_of(id)) + 1) }
