// A small download manager, which copies a file through the gate. SOURCE stands in for the network,
// and the parent answers on standard input.
#include "gate.h"

#include <stdio.h>
#include <stdlib.h>
#include <string.h>
#include <sys/stat.h>

enum { SAVED = 0, REFUSED = 1, TROUBLE = 2 };
enum { LOOK_LIMIT = 64 << 20, CHUNK_SIZE = 1 << 16 };

// The file is only created once the gate has released something for it.
static const char *destination;
static FILE *output;

_Noreturn static void give_up(const char *what) {
  perror(what);
  if (output) remove(destination);
  exit(TROUBLE);
}

_Noreturn static void usage(void) {
  fputs("usage: fetch TABLE SOURCE DESTINATION [CATEGORY=allow|ask|block]...\n", stderr);
  exit(TROUBLE);
}

static gate_Bytes read_file(const char *path) {
  FILE *file = fopen(path, "rb");
  if (!file) give_up(path);

  uint8_t *data = NULL;
  size_t size = 0;
  while (!feof(file)) {
    data = realloc(data, size + CHUNK_SIZE);
    if (!data) give_up(path);
    size += fread(data + size, 1, CHUNK_SIZE, file);
    if (ferror(file)) give_up(path);
  }

  fclose(file);
  return (gate_Bytes){data, size};
}

static gate_Rule parse_rule(char *word) {
  char *equals = strchr(word, '=');
  if (!equals) usage();

  gate_Rule rule = {.category = {(uint8_t *)word, (size_t)(equals - word), 0}};
  if (strcmp(equals, "=allow") == 0) rule.action = gate_Action_allow;
  else if (strcmp(equals, "=ask") == 0) rule.action = gate_Action_ask;
  else if (strcmp(equals, "=block") == 0) rule.action = gate_Action_block;
  else usage();
  return rule;
}

static gate_Policy load_policy(const char *table_path, char **words, size_t count) {
  gate_Rule rules[count + 1];  // An array can't be empty.
  for (size_t i = 0; i < count; i++) rules[i] = parse_rule(words[i]);

  gate_Bytes table = read_file(table_path);
  gate_PolicyOrBadPolicy made = gate_Policy_new(table, (gate_RuleSlice){rules, count}, LOOK_LIMIT);
  free((void *)table.data);
  if (made.kind == gate_PolicyOrBadPolicy_ok) return made.ok;

  gate_Text message = gate_BadPolicy_message(&made.failed);
  fprintf(stderr, "%.*s\n", (int)message.size, message.data);
  gate_drop_Text(&message);
  gate_drop_BadPolicy(&made.failed);
  exit(TROUBLE);
}

// Writes what a call released. Nothing else ever goes to the disk.
static void save(const gate_Download *download, gate_U8ListOrRejection released) {
  if (released.kind != gate_U8ListOrRejection_ok) abort();  // Only calls out of order are rejected.

  if (!output && gate_Download_status(download) == gate_Status_passing) {
    output = fopen(destination, "wbx");
    if (!output) give_up(destination);
  }

  size_t size = released.ok.size;
  if (size > 0 && fwrite(released.ok.data, 1, size, output) != size) give_up(destination);
  gate_drop_U8List(&released.ok);
}

// This is so for a piped download, and for any file that was opened while standard input was closed.
static bool is_standard_input(FILE *file) {
  struct stat a, b;
  if (fstat(fileno(file), &a) != 0 || fstat(fileno(stdin), &b) != 0) give_up("standard input");
  return a.st_dev == b.st_dev && a.st_ino == b.st_ino;
}

static bool parent_approves(FILE *input) {
  // The file's own bytes would be read as the answer.
  if (is_standard_input(input)) {
    puts("Nobody can be asked, since the download is on standard input.");
    return false;
  }

  char line[16];
  puts("Allow it? [y/N]");
  fflush(stdout);
  return fgets(line, sizeof line, stdin) && (strcmp(line, "y\n") == 0 || strcmp(line, "yes\n") == 0);
}

// Shows a decision that has just been made, and asks the parent if it's theirs to make.
static void announce(gate_Download *download, FILE *input) {
  gate_Str explanation = gate_Download_explanation(download);
  printf("%.*s\n", (int)explanation.size, explanation.data);
  if (gate_Download_status(download) != gate_Status_paused) return;

  if (parent_approves(input)) save(download, gate_Download_approve(download));
  else gate_Download_deny(download);
}

static void transfer(gate_Download *download, const char *source) {
  static uint8_t chunk[CHUNK_SIZE];
  FILE *input = fopen(source, "rb");
  if (!input) give_up(source);

  size_t size;
  do {
    size = fread(chunk, 1, sizeof chunk, input);
    if (ferror(input)) give_up(source);

    bool was_checking = gate_Download_status(download) == gate_Status_checking;
    if (size > 0) save(download, gate_Download_push(download, (gate_Bytes){chunk, size}));
    else save(download, gate_Download_finish(download));
    if (was_checking && gate_Download_status(download) != gate_Status_checking) announce(download, input);
  } while (size > 0 && gate_Download_status(download) != gate_Status_refused);

  fclose(input);
}

int main(int argc, char **argv) {
  if (argc < 4) usage();
  destination = argv[3];

  gate_Policy policy = load_policy(argv[1], argv + 4, (size_t)argc - 4);
  gate_Download download;
  gate_Download_new(&policy, (gate_Bytes){(const uint8_t *)destination, strlen(destination)}, &download);
  gate_drop_Policy(&policy);

  transfer(&download, argv[2]);
  bool is_saved = gate_Download_status(&download) == gate_Status_passing;
  gate_drop_Download(&download);

  if (is_saved && fclose(output) != 0) give_up(destination);
  puts(is_saved ? "Saved." : "Not saved.");
  return is_saved ? SAVED : REFUSED;
}
