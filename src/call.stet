// A train at a platform.
import ./platform { Platform }
import ./train { Train }

// The train is as it stands after any reversal, split or join here, when passengers board it.
pub data Call { name: Text, train: Train, platform: Frozen<Platform>, departs: Bool = false }

pub fn Call.station(self) -> Str { @platform.name.station }
