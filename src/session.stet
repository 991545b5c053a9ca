import ./name { Name }

// One connection of one station. No two have the same id, even across restarts.
pub data Session { station: Name, id: Text }
