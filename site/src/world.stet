// The bay, and everything that stirs it.
import ./bay/bay { Bay }
import ./bay/shore { Shore }
import ./bay/swarm { Population }

pub type World { pub readonly bay: Bay }

pub fn World.new(population: Population) -> World { World { bay: Bay(Shore(), population) } }

pub fn World.tick(edit self) { @bay.tick([]) }
