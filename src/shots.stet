// Shots: the files that one press of the shutter saved, such as a RAW file and its JPEG.
import ./clocks { Reading }
import ./rolls { Picture }

// What a shot's files have in common.
fn key(picture: Picture) -> (Reading, Str, Str) {
  (picture.in_table, picture.device, without_extension(picture.name))
}

fn without_extension(name: Str) -> Str {
  (stem, some(extension)) = name.cut_last('.') else return name
  if extension.has('/') { name } else { stem }
}

pub fn are_one(one: Picture, other: Picture) -> Bool {
  claim result
    == (one.device == other.device
      and one.in_table == other.in_table
      and without_extension(one.name) == without_extension(other.name))

  key(one) == key(other)
}

// Whether these files are of two shots or more, as a burst has to be.
pub fn are_several(files: [Size], pictures: [Picture]) -> Bool {
  proved require every at in files { at < pictures.size }
  claim result == any a in files {
    any b in files { not are_one(pictures[a], pictures[b]) }
  }

  files.any(at => not are_one(pictures[at], pictures[files[0]]))
}

// No earlier picture is of this one's shot.
pub spec fn is_first_file(at: Int, pictures: [Picture]) -> Bool {
  0 <= at < pictures.size
    and every earlier in 0..at { not are_one(pictures[earlier], pictures[at]) }
}

// For each picture, the position of its shot's first file. They needn't be neighbors.
pub fn first_files(pictures: [Picture]) -> List<Size> {
  claim result.size == pictures.size
  claim every at, first in result {
    is_first_file(first, pictures) and are_one(pictures[first], pictures[at])
  }

  var by_shot = Map<(Reading, Str, Str), Size>(), firsts = List<Size>()
  for at, picture in pictures {
    invariant every i in 0..at { by_shot.get(key(pictures[i])) == firsts[i] }
    invariant every shot, first in by_shot {
      is_first_file(first, pictures) and key(pictures[first]) == shot
    }

    firsts.push(by_shot.get_or_insert(key(picture), at))
  }

  firsts
}

// Each shot's files, in the order of their first ones.
pub fn group(files: [Size], pictures: [Picture]) -> List<List<Size>> {
  proved require every at in files { at < pictures.size }
  claim every shot in result {
    shot.size > 0 and every at in shot { files.has(at) }
  }

  claim every at in files {
    any shot in result { shot.has(at) }
  }

  claim every i, shot in result {
    every j, other in result {
      every a in shot {
        every b in other { (i == j) == are_one(pictures[a], pictures[b]) }
      }
    }
  }

  files.group_by(at => key(pictures[at])).values()
}

test without_extension {
  "D1.NEF"      => "D1"
  "D1"          => "D1"
  "D1."         => "D1"
  ".NEF"        => ""
  "D1.NEF.xmp"  => "D1.NEF"
  "v1.2/D1.NEF" => "v1.2/D1"
  "v1.2/D1"     => "v1.2/D1"
}
