// The game that's being played.
import ./evening { Evening }
import ./gatherings

pub var evening = Evening(gatherings.all[0])
