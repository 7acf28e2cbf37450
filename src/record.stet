// A customer's details, as the retailer sends them and as a worker sees them.
import json { Json }

pub type CustomerId = Text where 1 <= it.size <= 256, "must be 1 to 256 bytes"

pub type Fields = Map<Text, Text>

pub data Record { customer: CustomerId, fields: Fields }
pub Record is Json

// What a worker is told about one customer. `customer` is the stand-in for the customer's id.
pub data MaskedRecord { customer: Text, fields: Fields }
pub MaskedRecord is Json
