import ./floor { Floor }
import ./tune { Tune }

// Everything that the player chooses.
pub data Design { floor: Floor, tune: Tune }
