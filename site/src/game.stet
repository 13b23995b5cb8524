// The game that's being played.
import ./atlas { Land }
import ./family { Id }
import ./realm { Realm }

pub var current = Realm(Land.mellifera.kingdom())

pub live line: List<Id> = @current.court()?.line() else []
