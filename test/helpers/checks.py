"""The one check that the scripts share."""


def expect(found, wanted=True):
    if found != wanted:
        raise AssertionError(f"expected {wanted!r}, but found {found!r}")
