"""The Python side of old_module.stet."""
import gap_table


def extract_table(boxes):
    words = [
        {
            "index": index,
            "page": box.page,
            "x0": box.bounds.left,
            "top": box.bounds.top,
            "x1": box.bounds.right,
            "bottom": box.bounds.bottom,
        }
        for index, box in enumerate(boxes)
    ]
    return [[[word["index"] for word in cell] for cell in row] for row in gap_table.extract_table(words)]
