// What the options ask for, once they've been checked.
import ./columns { Output }
import ./listings { Listing }
import ./stops { Stops }

pub data Settings { stops: Stops, output: Output, is_terminal: Bool = false, trims: Bool = false }

pub spec fn Settings.listing(self, text: [u8]) -> Listing {
  Listing { text, stops: @stops, output: @output, is_terminal: @is_terminal }
}

// All that the command should print for this text. src/meaning.stet says what that is with neither
// option, src/captures.stet with `--terminal`, and src/listings.stet with `--trim`.
pub spec fn Settings.all_printed(self, text: [u8]) -> List<u8> {
  if @trims { @listing(text).all_printed() } else { @listing(text).all_untrimmed() }
}
