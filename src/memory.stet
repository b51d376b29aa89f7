// What the attendant remembers of the nights that have reached dawn.
import ./money { Pounds }
import ./plot { Ruling }

pub data EarlierNight { depot: Text, attendant: Text, driver: Text, fine: Pounds, ruling: Ruling }

// The first night comes first. Without a cabinet there are none.
pub data Memory { nights: List<EarlierNight> = [] }

// Returns the number of the night that comes after these.
pub fn Memory.tonight(self) -> Int { @nights.size + 1 }

pub fn Memory.arrears(self) -> Int { @nights.sum(night => Int(night.fine)) }
