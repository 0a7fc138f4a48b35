// The stored data. Its parts index it, look things up in it, and say what may be saved.
part indexes, lookups, saving, whereabouts

import server/saved_state
import server/store
import ./bus { Bus, Party }
import ./correction
import ./fairness
import ./family { Family, Summary }
import ./hotel { Hotel }
import ./names { Name, Passport }
import ./reply { Refusal }
import ./turns

// A family's record is either in the hall or inside one bus.
pub data State {
  hotels: store.Table<Name, Hotel, store.InMemory, HotelIndexes> = store.Table(),
  hall: store.Table<Name, Family, store.InMemory, HallIndexes> = store.Table(),
  buses: store.Table<Name, Bus, store.InMemory, BusIndexes> = store.Table(),
  latest_arrivals: store.Table<Name, Moment> = store.Table(),  // By tour group.
  last_turn: Int = 0,

  // How many head counts have agreed, by bus name. Only open consoles need it, so it isn't saved.
  agreed_counts: store.Table<Name, Int, store.Unsaved> = store.Table(),
}

pub State is store.Tables

pub const database = saved_state.Database<State>.new()
