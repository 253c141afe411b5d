// Remembers where each device's latest gap was. A completion compares that with its submit's line,
// so a gap costs the same however many requests and devices it falls among.
import ./record { Gap }

pub type Gaps { all_devices: Int = 0, by_device: Map<Text, Int> = Map() }

pub fn Gaps.new() -> Gaps { Gaps {} }

pub fn Gaps.add(edit self, gap: Gap, line: Int) {
  match gap.device {
    some(name) => @by_device[name] = line
    none => @all_devices = line
  }
}

// Returns the gap's line, or 0 if the device has had none.
pub fn Gaps.latest(self, device: Str) -> Int { max(@all_devices, @by_device.get(device) else 0) }
