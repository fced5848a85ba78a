// What the options ask for, once they've been checked.
import ./columns { Output }
import ./listings { Listing }
import ./stops { Stops }

pub data Settings { stops: Stops, output: Output, is_terminal: Bool = false, trims: Bool = false }

pub spec fn Settings.listing(self, text: [u8]) -> Listing {
  Listing { text, stops: @stops, output: @output, is_terminal: @is_terminal }
}
