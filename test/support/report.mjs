// Every script reports each check through this. A fault fails the script, which still goes on.
export function report(check, faults) {
  console.log(faults.length === 0 ? `ok: ${check}` : `FAILED: ${check}: ${[...new Set(faults)].join(", ")}`);
  if (faults.length > 0) process.exitCode = 1;
}
