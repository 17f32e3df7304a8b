// The cars on the road, counted by build.

pub type Cars = Int where it >= 0
pub type BuildNames = Set<Text>

pub data Build { name: Text, cars: Cars }
pub data Fleet { builds: List<Build> }

pub fn Fleet.names(self) -> BuildNames { Set.of(@builds.map(build => build.name)) }

pub fn Fleet.cars(self) -> Cars { @builds.sum(build => build.cars) }

pub fn Fleet.cars_in(self, names: BuildNames) -> Cars {
  claim result == @count_in(names)

  @builds.sum(build => if names.has(build.name) { build.cars } else { 0 })
}

pub spec fn Fleet.count_in(self, names: BuildNames) -> Int {
  @builds.sum(build => if names.has(build.name) { build.cars } else { 0 })
}
