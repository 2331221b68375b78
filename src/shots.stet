// Shots: the files that one press of the shutter saved, such as a RAW file and its JPEG.
import ./clocks { Reading }
import ./rolls { Picture }

// What a shot's files have in common.
fn key(picture: Picture) -> (Reading, Str, Str) {
  (picture.in_table, picture.device, without_extension(picture.name))
}

fn without_extension(name: Str) -> Str {
  (stem, some(extension)) = name.cut_last('.') else return name
  if extension.has('/') { name } else { stem }
}

pub fn are_one(one: Picture, other: Picture) -> Bool { key(one) == key(other) }

// Whether these files are of two shots or more, as a burst has to be.
pub fn are_several(files: [Size], pictures: [Picture]) -> Bool {
  files.any(at => not are_one(pictures[at], pictures[files[0]]))
}

// Each shot's files, in the order of their first ones.
pub fn group(files: [Size], pictures: [Picture]) -> List<List<Size>> {
  files.group_by(at => key(pictures[at])).values()
}

test without_extension {
  "D1.NEF"      => "D1"
  "D1"          => "D1"
  "D1."         => "D1"
  ".NEF"        => ""
  "D1.NEF.xmp"  => "D1.NEF"
  "v1.2/D1.NEF" => "v1.2/D1"
  "v1.2/D1"     => "v1.2/D1"
}
