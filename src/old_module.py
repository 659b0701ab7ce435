"""The Python side of old_module.stet."""
import gap_table


def extract_table(places):
    words = [
        {
            "index": index,
            "page": place.page,
            "x0": place.bounds.left,
            "top": place.bounds.top,
            "x1": place.bounds.right,
            "bottom": place.bounds.bottom,
        }
        for index, place in enumerate(places)
    ]
    return [[[word["index"] for word in cell] for cell in row] for row in gap_table.extract_table(words)]
