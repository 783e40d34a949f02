// A whole atlas and its tale, packed up to go in a link.
import codec
import json { Json }
import ./record { Record }
import ./tale { Tale }

pub data Parcel { record: Record, tale: Tale }
Parcel is Json

pub fn Parcel.pack(self) -> Text { codec.base64_url(json.encode(self)) }

pub fn unpack(packed: Str) -> Parcel? {
  bytes = try codec.from_base64(packed)
  json.try_decode<Parcel>(try bytes.utf8())
}

// A link that nobody has touched holds just what was put in it.
pub proof fn arrives_whole(parcel: Parcel) { claim unpack(parcel.pack()) == parcel }
