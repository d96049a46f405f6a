import ./lobby

const guests: List<Text> = ["Ada", "Ben", "Cleo", "Dev", "Eva", "Finn"]

pub fn guest(who: Size) -> Text { guests[who] }
pub fn initial(who: Size) -> Text { guests[who].first_bytes(1) }

expect guests.size == lobby.max_guests
