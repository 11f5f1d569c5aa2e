"""What several scripts require of a run."""
from .layout_reader import check_fits
from .program import run
from .transfers import damage, endings_of

MOST_BYTES = 2_000_000_000  # For each 30 MB of a larger file.
USUAL_TRANSFERS = ["lf-to-crlf", "any-to-crlf", "crlf-to-lf", "cr-to-lf"]


def check_true_or_in_doubt(name, done, original, transfer):
    """Wherever the repair differs from the truth, it has to have said that it wasn't sure."""
    assert done.code in (0, 1), done.message
    assert damage(done.repaired, transfer) == damage(original, transfer)
    doubts = {spot for spot, *_ in done.doubts()}
    written = endings_of(done.repaired, transfer)
    for spot, ending in endings_of(original, transfer).items():
        assert ending == written[spot] or spot in doubts, f"{name}: wrong at {spot}"


def check_repairs(name, layout, original, transfers=USUAL_TRANSFERS, is_named=True):
    """Damages a file by each transfer. Its repair has to be quick, with no warning and few doubts."""
    for transfer in transfers:
        damaged = damage(original, transfer)
        # Most take well under a second. One whose search stopped being linear would take many minutes.
        done = run(layout, damaged, transfer if is_named else None, seconds_allowed=30)
        spots, doubts = len(endings_of(original, transfer)), len(done.doubts())
        assert (done.code, done.message) == (1 if doubts else 0, ""), done.message
        assert len(done.repaired) == len(original)
        check_fits(layout, done.repaired)
        check_true_or_in_doubt(f"{name}, {transfer}", done, original, transfer)

        # The other transfers mix up CR with LF, and these layouts allow both almost everywhere.
        if transfer in ("lf-to-crlf", "crlf-to-lf"):
            assert doubts < spots / 20
        print(f"{name}, {transfer}: {len(damaged)} bytes, {spots} spots, {doubts} in doubt, {done.seconds:.2f} s")


def run_within_limit(layout, damaged, transfer, seconds_allowed, decisions=None, earlier=None):
    """The same as `run`, but it checks the memory, and that a run which gives up does so cleanly."""
    done = run(layout, damaged, transfer, seconds_allowed, decisions, earlier)
    message = done.message
    print(f"exit {done.code}, {done.seconds:.1f} s, {done.peak_bytes // 1_000_000} MB", flush=True)
    assert done.peak_bytes <= MOST_BYTES * max(len(damaged) / 30_000_000, 1), f"it took {done.peak_bytes} bytes"
    assert (done.repaired != earlier) == (done.code in (0, 1)), message
    if done.code == 4:
        assert done.report == "" and "no repair" not in message, message
        assert "\nunmangle: gave up while trying " in "\n" + message, message
        assert "more allowed values" in message and "--no-limit" in message, message
    return done
