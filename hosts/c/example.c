// Puts one download through the gate. It's a script that claims to be a picture.
#include "gate.h"

#include <stdio.h>
#include <stdlib.h>
#include <string.h>

static const char table[] =
    "type pictures \"a GIF picture\" .gif\n"
    "  signature 70 at 0 \"GIF89a\"\n"
    "type programs \"a script\" .sh\n"
    "  signature 30 at 0 \"#!\"\n";

static gate_Bytes bytes(const char *s) { return (gate_Bytes){(const uint8_t *)s, strlen(s)}; }

// Writes what a call released. Standard output stands in for the disk.
static void save(gate_U8ListOrRejection released) {
  if (released.kind != gate_U8ListOrRejection_ok) exit(1);
  if (released.ok.size > 0) fwrite(released.ok.data, 1, released.ok.size, stdout);
  gate_drop_U8List(&released.ok);
}

// This parent always says yes. To say no, call gate_Download_deny.
static void ask_if_paused(gate_Download *download) {
  if (gate_Download_status(download) != gate_Status_paused) return;
  gate_Str words = gate_Download_explanation(download);
  printf("%.*s\n", (int)words.size, words.data);
  save(gate_Download_approve(download));
}

int main(void) {
  gate_Rule rules[] = {
      {.category = {(uint8_t *)"pictures", 8, 0}, .action = gate_Action_allow},
      {.category = {(uint8_t *)"programs", 8, 0}, .action = gate_Action_ask},
  };
  gate_PolicyOrBadPolicy policy = gate_Policy_new(bytes(table), (gate_RuleSlice){rules, 2}, 64 << 20);
  if (policy.kind != gate_PolicyOrBadPolicy_ok) return 1;

  gate_Download download;
  gate_Download_new(&policy.ok, bytes("cat.gif"), &download);

  const char *chunks[] = {"#!/b", "in/sh\n", "echo meow\n"};
  for (int i = 0; i < 3 && gate_Download_status(&download) != gate_Status_refused; i++) {
    save(gate_Download_push(&download, bytes(chunks[i])));
    ask_if_paused(&download);
  }
  save(gate_Download_finish(&download));
  ask_if_paused(&download);

  gate_drop_Download(&download);
  gate_drop_Policy(&policy.ok);
}
