// What the crew send when they record a stop, or undo one.
import ./paving { Stops }
import ./street { Metres }

// How far a side got. A door is given by its number.
pub type Reach = metres(Metres) | door(Text) | finished

// What a screen shows of the work: an edition's number, and the stops that have been made since.
pub data Standing { edition: Int?, stops: Stops }
