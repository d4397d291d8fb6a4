// The driver whose phone is shown, and who is pointed out on the map.
import ./console
import ./roster { Entry }

var chosen: Int? = none

// Until the manager picks someone, she sees what the newest arrival is being told.
pub live driver: Int? = if @chosen is none {
  console.rosters[:standard].last()?.driver
} else {
  @chosen
}

pub live is_chosen = @chosen is not none

pub live entry: Entry? =
  console.rosters.values().flatten().first_where(listed => listed.driver == @driver)

pub fn follow(id: Int?) { @chosen = id }

// Another evening has other drivers.
task forget {
  restart on console.tonight

  @chosen = none
}
