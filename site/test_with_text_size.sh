#!/bin/sh
# Runs page tests with the browser's text set larger, which a test can't do for itself.
# Usage, from the project's top: site/test_with_text_size.sh PIXELS FILE [--only WORD]
set -e
export TEXT_SIZE="$1"
shift
export REAL_CHROME="${CHROME:-${CHROME_PATH:-$(command -v chromium || command -v google-chrome)}}"

# This starts Chromium with that size in the preferences of the profile that it's given.
export CHROME="$(mktemp)"
trap 'rm "$CHROME"' EXIT
chmod +x "$CHROME"
cat >"$CHROME" <<'END'
#!/bin/sh
for option; do
  case $option in --user-data-dir=*)
    profile="${option#*=}/Default"
    mkdir -p "$profile"
    echo '{"webkit":{"webprefs":{"default_font_size":'"$TEXT_SIZE"'}}}' >"$profile/Preferences"
  esac
done
exec "$REAL_CHROME" "$@"
END

# The tests would pass unnoticed at the ordinary size, so measure the dial, which is 16rem wide.
stet eval site/src/app.stet 'open_tab("/").bounding_box(css(".dial")).width / 16.0' |
  grep -q "=> $TEXT_SIZE\$" || { echo "Chromium's text isn't $TEXT_SIZE pixels"; exit 1; }

stet test "$@" --browser --thorough
