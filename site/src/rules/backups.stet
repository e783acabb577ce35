// Reading a backup, which may have been damaged or edited.
import json
import ./hospital { Hospital }

pub fn read(text: Str) -> Hospital? { json.try_decode<Hospital>(text) }
