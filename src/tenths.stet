// Heat and degrees are both kept in whole tenths, and printed with one decimal place.

pub fn text(tenths: Size) -> Text { "{tenths / 10}.{tenths % 10}" }

expect text(0) == "0.0" and text(135) == "13.5"
