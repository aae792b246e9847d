// Reads the lines that clients send.
must not panic

import codec
import ./machine { Bank, Event, Window, Write }
import ./memory { Address, address_count }

pub type EmulatorLine = event(Event) | end_frame(number: Int)

pub fn emulator_line(line: Str) -> EmulatorLine? {
  match line.words().list() {
    ["write", address, hex] => :event(:write(try write(address, hex)))
    ["bank", window, bank] => :event(try bank_switch(window, bank))
    ["frame", frame] => :end_frame(try number(frame))
    else => none
  }
}

fn write(address: Str, hex: Str) -> Write? {
  start = try Address.of(try number(address))
  bytes = try codec.from_hex(hex)
  if start + bytes.size > address_count { return none }
  Write { start, bytes }
}

fn bank_switch(window_text: Str, bank_text: Str) -> Event? {
  window = try Window.of(try number(window_text))
  if bank_text == "none" { return :switch_bank(window, none) }
  :switch_bank(window, try Bank.of(try number(bank_text)))
}

// A number without a sign, in decimal or after 0x in hexadecimal.
fn number(text: Str) -> Int? {
  if text.strip_prefix("0x") is some(digits) {
    digits.parse_digits(16)
  } else {
    text.parse_digits(10)
  }
}
