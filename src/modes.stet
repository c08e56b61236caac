// The standard modes, and those that a file has on its way to its new one.
import system { FileKind }
import ./tree { Mode }

pub fn standard(kind: FileKind, mode: Mode) -> Mode {
  claim if kind is :folder { result == 0o755 }
  claim if kind is :file {
    result == if (mode & 0o111) == 0 { 0o644 } else { 0o755 }
  }

  // Nobody loses the right to read or run a file.
  claim if kind is :file | :folder { (mode & 0o555 & result) == (mode & 0o555) }

  // Only the owner may write, and nothing runs with another user's rights.
  claim if kind is :file | :folder { (result & 0o7022) == 0 }

  // No device is opened up.
  claim if kind is :char_device | :block_device { result == mode }

  match kind {
    :folder => 0o755
    :file => if (mode & 0o111) == 0 { 0o644 } else { 0o755 }
    :pipe | :socket => 0o644
    // A link has no mode of its own, and a device's says who may use the hardware.
    :link | :char_device | :block_device | :unknown => mode
  }
}

pub proof fn standard_modes_stay(kind: FileKind, mode: Mode) {
  claim standard(kind, standard(kind, mode)) == standard(kind, mode)
}

test standard {
  :folder, 0o1777      => 0o755
  :file, 0o600         => 0o644
  :file, 0o444         => 0o644
  :file, 0o4711        => 0o755
  :file, 0o610         => 0o755
  :pipe, 0o600         => 0o644
  :block_device, 0o660 => 0o660
}

pub fn has_set_id(mode: Mode) -> Bool { (mode & 0o6000) != 0 }

// The mode of a copy until a step gives it its new one. It only has the special bits that stay.
pub fn of_copy(original: Mode, new_mode: Mode) -> Mode {
  // It gains no bit, and loses no permission.
  claim (result | original) == original and (result & 0o777) == (original & 0o777)
  claim if has_set_id(result) { has_set_id(new_mode) }

  // If the original had the new mode, no step will set it.
  claim if original == new_mode { result == new_mode }

  original & (new_mode | 0o777)
}

test of_copy {
  0o4755, 0o4755 => 0o4755
  0o7750, 0o2755 => 0o2750
  0o600, 0o4755  => 0o600
}

// The mode of a folder while a run gives it new names, or alters hard-linked files in it.
pub fn interim(new_mode: Mode, gets_names: Bool, holds_hard_links: Bool) -> Mode {
  // Nothing is ever lent but the owner's write permission.
  claim (result | new_mode | 0o200) == (new_mode | 0o200)
  claim if gets_names { (result & 0o200) != 0 }

  // Nothing is held back but others' write permission, and a folder with no such work is left
  // alone.
  claim (result | new_mode | 0o002) == (result | 0o002)
  claim if not gets_names and not holds_hard_links { result == new_mode }

  mode = if gets_names { new_mode | 0o200 } else { new_mode }

  // Stet won't alter a hard-linked file in a sticky folder that everyone can write, such as /tmp,
  // since anyone could have planted it. So that's kept from others until the work is done.
  if holds_hard_links and (mode & 0o1002) == 0o1002 { mode & 0o7775 } else { mode }
}

test interim {
  0o555, true, false  => 0o755
  0o555, false, true  => 0o555
  0o1777, true, false => 0o1777
  0o1777, false, true => 0o1775
  0o777, true, true   => 0o777
}

pub fn text(mode: Mode) -> Text { mode.to_radix(8, 4) }
