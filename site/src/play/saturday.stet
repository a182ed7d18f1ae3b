// Tonight's play.
import ../script { Script }
import ./garden
import ./kitchen
import ./parlour

pub const title = "An Ordinary Saturday"

pub const cues: Script = kitchen.cues + garden.cues + parlour.cues
