// Opens heaters that earlier builds saved.
import codec
import ./heater { Heater }

// Like the store, this keeps the versions of the records in it.
data Saved { heater: Heater }

Saved is Bytes { is_saved = true }

fn open_saved(hex: [u8]) -> Heater {
  saved = codec.from_hex(hex) else panic("that isn't hex")
  bytes.try_decode<Saved>(saved)?.heater else panic("the saved heater doesn't open")
}

// This was saved with a version 1 controller. It has a lower_element alarm, no element on, and its
// top four layers at 54 degrees.
const v1_lower_out_hex = concat([
  "81cb1185a156e49801a001a48efe84c804e81e0f9188fb1a2d90acea0c5dfb00007ac704001a",
  "420c001be71500d1131f0058ef250060212a00f1492c00c43e2d00e69c2d00fabc2d00c2c62d",
  "001ad79b010088d1064617af2ee551ba74ec8e3b9f76b10185ff005305414fca6a6ef9001a2b",
  "1d0119522c19636d61c048a9e08227cbc6fb19506418b4e0c06675840a9e01a0e0c832f60000",
  "00e90c6d009200db003a019401d701000215021e022202230223021896000061c048a9",
])

test "a heater that was saved resting at the old target opens with its upper element on" {
  heater = open_saved(v1_lower_out_hex)
  expect heater.powered() == :upper

  controller = heater.controller
  expect controller.readings.temperatures[8..] == [542, 546, 547, 547]
  expect controller.diagnosis.alarms.keys() == [:lower_element]
  expect controller.minimum == 150 and controller.vacation.steps_left == 25_680
  expect controller.events_started == 1 and controller.last_ending == :completed
  expect controller.delay_minutes == 0 and controller.wait_steps_left == 0
}

// This was saved with a version 2 controller when it was new. Heaters then started with a minimum
// of 100.
const v2_new_hex = concat([
  "81cb1185a156e49801a001a48efe84c804e81e0f9188fb00ea0cd4fd2d00d4fd2d00d4fd2d00",
  "d4fd2d00d4fd2d00d4fd2d00d4fd2d00d4fd2d00d4fd2d00d4fd2d00d4fd2d00d4fd2d000000",
  "8b0000d10612144617af2ee5516e70ba74ec8e3b9f76b102000085ff005305414fca6a6ef900",
  "00000060e08227cbc6fb000000e0e0840a9e01a0e0c832f6000000e90c260226022602260226",
  "0226022602260226022602260226021864000060",
])

// This was saved with a version 3 controller after MINIMUM 100, when that was the field's default.
const v3_minimum_100_hex = concat([
  "81cb1185a156e49801a001a48efe84c804e81e0f9188fb00ea0cd4fd2d00d4fd2d00d4fd2d00",
  "d4fd2d00d4fd2d00d4fd2d00d4fd2d00d4fd2d00d4fd2d00d4fd2d00d4fd2d00d4fd2d000000",
  "8b0000d10612144617af2ee5516e70ba74ec8e3b9f76b103000085ff005305414fca6a6ef900",
  "00000060e08227cbc6fb000000e0e0840a9e01a0e0c832f6000000e90c260226022602260226",
  "0226022602260226022602260226021864000060",
])

test "a heater that was saved with the old starting minimum keeps it" {
  expect open_saved(v2_new_hex).controller.minimum == 100
  expect open_saved(v3_minimum_100_hex).controller.minimum == 100
}

// These were saved in a wait, with a version 2 controller and no element on. The first has water to
// spare. The second has none, and its vacation is rewarming.
const v2_waiting_hex = concat([
  "81cb1185a156e49801a001a48efe84c804e81e0f9188fb1a2d90acea0c91f40000aec40400e1",
  "450c00b3f415003f2a1f00920c2600c8422a00f76d2c0078632d001ec22d005ce22d0024ec2d",
  "00194a86008b0000d10612144617af2ee5516e70ba74ec8e3b9f76b10201187885ff00530541",
  "4fca6a6ef90019068919ae4019068960e08227cbc6fb000619ca02e0c0b17a840a9e01a0e0c8",
  "32f6000000e90c6d009200dc003a019401d8010102160220022302240225021864000060",
])

const v2_waiting_short_hex = concat([
  "81cb1185a156e49801a001a48efe84c804e81e0f9188fb00ea0c40601b00b8931e00be931e00",
  "c4931e00c8931e009c941e00a4941e00a8941e00aa941e00ae941e00b2941e00b8941e001ac4",
  "92f81ac06c3c8b0000d10612144617af2ee5516e70ba74ec8e3b9f76b10202187885ff005305",
  "414fca6a6ef90019d5291955d319d52960e08227cbc6fb183c19c477192c02e0c1ac9dc0d4b3",
  "840a9e01a0e0c832f6000000e90c6f018f018f018f018f018f018f018f018f018f018f018f01",
  "1864000060",
])

test "a heater that was saved in a wait opens with it, unless the household needs heat" {
  (waiting, short) = (open_saved(v2_waiting_hex), open_saved(v2_waiting_short_hex))
  expect waiting.controller.wait_steps_left == 714 and waiting.powered() == none
  expect short.controller.wait_steps_left == 0 and short.powered() == :upper
  expect waiting.controller.delay_minutes == 120 and short.controller.delay_minutes == 120
}
