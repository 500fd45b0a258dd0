// What the browser remembers between visits.
import storage

live captions = storage.slot("captions", false)

pub live shows_captions = @captions.value

pub fn toggle_captions() { @captions.set(not @shows_captions) }
