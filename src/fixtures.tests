// The lines that tests start from. Each list of families needs `hotels` before it.

// Two hotels in AJYAD, and one in AZIZIYAH.
pub const hotels: List<Str> = [
  "HOTEL safwa ajyad 96",
  "HOTEL noor ajyad 94",
  "HOTEL rawda aziziyah 103",
]

const khan = "FAMILY khan lahore safwa 2; PK1 Amina Khan; PK2 Said Khan"
const sari = "FAMILY sari solo safwa 2; ID1 Dewi Sari; ID2 Agus Sari"

// Three families of two, with nobody through. SHAH alone is for AZIZIYAH, and has a wheelchair.
pub const three_couples: List<Str> = [
  khan,
  "FAMILY shah lahore rawda 1; PK3 Ali Shah; PK4 Hawa Shah +wheelchair",
  sari,
]

// Four families of three tour groups, with nobody through. SHAH alone is for AZIZIYAH.
pub const three_groups: List<Str> = [
  khan,
  "FAMILY shah lahore rawda 1; PK3 Ali Shah",
  sari,
  "FAMILY musa kano safwa 1; NG1 Bello Musa",
]

// B1 is counted and half full with SHAH. KHAN was swapped off it, and SARI isn't through.
pub const khan_swapped_off: List<Str> = [
  khan,
  "FAMILY shah lahore safwa 2; PK3 Ali Shah; PK4 Hawa Shah",
  sari,
  "READY khan shah",
  "OPEN b1 4 0 9 ajyad",
  "BOARD b1",
  "SWAP khan -",
  "CHECKIN PK3 PK4",
  "COUNT 2",
]

// Five families that became ready in the order given, and BELLO, which is half through.
pub const busy_hall: List<Str> = [
  "FAMILY shah lahore noor 2; pk3 Ali Shah; pk4 Hawa Shah",
  "FAMILY abdi berbera noor 2; so1 Omar Abdi; so2 Sahra Abdi",
  "FAMILY zaid amman safwa 2; jo1 Zaid Nasser; jo2 Lina Nasser",
  "FAMILY khan lahore safwa 3; pk1 Amina Khan; pk2 Said Khan +wheelchair",
  "FAMILY sari solo rawda 1; id1 Dewi Sari",
  "FAMILY bello kano safwa 2; ng1 Musa Bello; ng2 Aisha Bello",
  "READY shah abdi zaid khan sari",
  "ARRIVED ng1",
]
