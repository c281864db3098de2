#!/bin/sh
# Starts the built server, opens its first screen in Chromium, and saves a picture in tmp/frames.png.
# It fails on a 500, or if the page is blank, or logs or throws an error.
# It's skipped if Chromium doesn't start. To have it fail instead, as in CI, remove --skip-without-chromium.
cd "$(dirname "$0")/.." || exit

# Stet deletes the profile that it makes as soon as Chromium exits. Chromium's helpers can still be
# writing there, which fails the run with ENOTEMPTY. So swap in one that stays until the next run.
rm -rf tmp/play && mkdir -p tmp/play || exit
cat > tmp/play/chromium <<'END'
#!/bin/sh
for arg; do
  shift
  case $arg in --user-data-dir=*) arg=--user-data-dir=$(dirname "$0")/profile ;; esac
  set -- "$@" "$arg"
done
exec "$REAL_CHROME" "$@"
END
chmod +x tmp/play/chromium
for name in "$CHROME" chromium chromium-browser google-chrome "$CHROME_PATH"; do
  REAL_CHROME=$(command -v "$name") && export REAL_CHROME CHROME="$PWD/tmp/play/chromium" && break
done

exec node "$STET_ROOT/web/browser/screenshots.mjs" --skip-without-chromium "$PROGRAM" tmp/frames.png
