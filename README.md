# Reserved Printing Slot Exchange

An HTTP service that reassigns a textbook publisher's prebooked printing slots as books slip.
