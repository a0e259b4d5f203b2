// Snapshots that earlier versions saved, which saving.tests restores. Tills keep their snapshots
// through an update, so never write one of these afresh.

import codec

pub fn bytes_of(lines: [Text]) -> List<u8> { codec.from_hex(lines.join("")) else panic("it's hex") }

// The first version saved this, with a debt, three failed tubes and a note on its way in.
pub const first_version_snapshot: List<Text> = [
  "84994119906bb978e884a72cdf309c45a08f841105949191a545e4000a183201a9021f879491c041d40ac041",
  "d41819c041d41832c041d41864c0a79d19f401c0a79d19e803c041d419f401c0a79d19d007c0a79d19204ea6",
  "04784c4a50a86c45e4e0844006e018623c91a5821f879491c041d40a0a04140107e0844006e018623c91a582",
  "1f879491c041d418190a04140000c0dd69844006e018623c91a5821f879491c041d418320a04140001c05e4f",
  "844006e018623c91a5821f879491c041d418640a04140000e0844006e018623c91a5821f879491c0a79d19f4",
  "010a04140000e0844006e018623c91a5821f879491c0a79d19e8030a04140002841105949191a545e4000018",
  "3200066401876e4e044fa75edc6f78a57cdd2ceb19520319e80318321864001952036202834006f2d62afa82",
  "1f879491c041d4186402c15bea0302876e4e044fa75edc6f78a57cdd2ceb19d00719f20319f20300000060c1",
  "1c0d83bb632a8cb0ed834006f2d62afa821f879491c0a79d19e80306c15bea05010226ca4706",
]

// The version that paid by hand in one step saved this, at the end of `owing_three_lira`.
pub const one_step_snapshot: List<Text> = [
  "84994119906bb978e884a72cdf309c45a08f841105949191a545e4000019e80300ac021f879491c041d405c0",
  "41d40ac041d41819c041d41832c041d41864c0a79d19f401c0a79d19d007c041d419f401c0a79d19e803c0a7",
  "9d198813c0a79d191027c0a79d19204ea704784c4a50a86c45e4e0844006e018623c91a5821f879491c041d4",
  "0518280a18500000e0844006e018623c91a5821f879491c041d40a18280a18500000e0844006e018623c91a5",
  "821f879491c041d4181918280a18500000e0844006e018623c91a5821f879491c041d4183218280a18500000",
  "c0dd69844006e018623c91a5821f879491c041d41864183c14185000181ee0844006e018623c91a5821f8794",
  "91c0a79d19f4011405183c0000e0844006e018623c91a5821f879491c0a79d19d0071405183c000084110594",
  "9191a545e40019e80319580201026201876e4e044fa75edc6f78a57cdd2ceb19bc0219e803192c01000019bc",
  "0260c0920ca23357de",
]

// The last version without cards saved this, at the end of `part_paid`.
pub const cash_only_snapshot: List<Text> = [
  "84994119906bb978e884a72cdf309c45a08f841105949191a545e4000019e80300ac021f879491c041d405c0",
  "41d40ac041d41819c041d41832c041d41864c0a79d19f401c0a79d19d007c041d419f401c0a79d19e803c0a7",
  "9d198813c0a79d191027c0a79d19204ea704784c4a50a86c45e4e0844006e018623c91a5821f879491c041d4",
  "0518280a18500000e0844006e018623c91a5821f879491c041d40a18280a18500000e0844006e018623c91a5",
  "821f879491c041d4181918280a18500000e0844006e018623c91a5821f879491c041d4183218280a18500000",
  "e0844006e018623c91a5821f879491c041d41864183c14185000181ee0844006e018623c91a5821f879491c0",
  "a79d19f4011405183c0000e0844006e018623c91a5821f879491c0a79d19d0071405183c0000841105949191",
  "a545e40019e80319580201016201880e2b6e4e044fa75edc6f78a57cdd2ceb6019c40919e80319e803000000",
  "60c184fc011aa06aa4",
]

// The last version with fixed prices saved this, also at the end of `part_paid`.
pub const fixed_price_snapshot: List<Text> = [
  "84994119906bb978e884a72cdf309c45a08f841105949191a545e4000019e80300ac021f879491c041d405c0",
  "41d40ac041d41819c041d41832c041d41864c0a79d19f401c0a79d19d007c041d419f401c0a79d19e803c0a7",
  "9d198813c0a79d191027c0a79d19204ea704784c4a50a86c45e4e0844006e018623c91a5821f879491c041d4",
  "0518280a18500000e0844006e018623c91a5821f879491c041d40a18280a18500000e0844006e018623c91a5",
  "821f879491c041d4181918280a18500000e0844006e018623c91a5821f879491c041d4183218280a18500000",
  "e0844006e018623c91a5821f879491c041d41864183c14185000181ee0844006e018623c91a5821f879491c0",
  "a79d19f4011405183c0000e0844006e018623c91a5821f879491c0a79d19d0071405183c0000841105949191",
  "a545e40019e803195802010162018b0e2b6e4e044fa75edc6f139c78a5b3c27cddb5e12ceb6019c40919e803",
  "19e803006000600084044fdc6f78a5b3fc0000000060c184fc0144e00ed4",
]

// The last version without `has_setup` saved this, at the end of `charging_ten_lira`.
pub const unchecked_setup_snapshot: List<Text> = [
  "84994119906bb978e884a72cdf309c45a08f841105949191a545e4000019e80300ac021f879491c041d405c0",
  "41d40ac041d41819c041d41832c041d41864c0a79d19f401c0a79d19d007c041d419f401c0a79d19e803c0a7",
  "9d198813c0a79d191027c0a79d19204ea704784c4a50a86c45e4e0844006e018623c91a5821f879491c041d4",
  "0518280a18500000e0844006e018623c91a5821f879491c041d40a18280a18500000e0844006e018623c91a5",
  "821f879491c041d4181918280a18500000e0844006e018623c91a5821f879491c041d4183218280a18500000",
  "e0844006e018623c91a5821f879491c041d41864183c14185000181ee0844006e018623c91a5821f879491c0",
  "a79d19f4011405183c0000e0844006e018623c91a5821f879491c0a79d19d0071405183c0000841105949191",
  "a545e40019e803195802010262018b0e2b6e4e044fa75edc6f139c78a5b3c27cddb5e12ceb6019c40919e803",
  "19e803006000600084044fdc6f78a5b3fc0000000060c1b0e2832a8cbbe3b0ed0082cc39f2d619e8030201b6",
  "6b7292",
]
