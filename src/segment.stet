// Text that a request's path can hold as one segment, once it's escaped. Whatever gets a name that
// routes find it by needs one of these, or the server would refuse every path to it.
import ./catalog { longest_name }

pub type Segment = Text
  where 1 <= it.size <= longest_name,
    fits_in_path(it), "can't have a control character, or a part that's just . or .."

// The server looks for dots between these, even where they're escaped.
const separators = ascii_set(`/\;`)

fn fits_in_path(text: Str) -> Bool {
  text.bytes.all(byte => byte >= ' ' and byte != 0x7f)
    and text.split_in(separators).all(piece => piece != "." and piece != "..")
}
