// Measures the memory that a download takes, by giving the library an allocator that counts it.
// Given a file, it just prints the most that the file takes with a look limit of 64 MiB.
#include "gate.h"

#include <assert.h>
#include <stdio.h>
#include <stdlib.h>
#include <string.h>

// SMALL is room for a copy of the table, the end of the name and an explanation.
enum { LIMIT = 1 << 20, CHUNK = 1 << 16, SMALL = 2048 };

static const char table[] =
    "type pictures \"a picture\" .gif\n"
    "  signature 70 at 0 \"GIF\"\n"
    "type programs \"a program\" .exe\n"
    "  signature 90 at 0 \"GIFMZ\" and at le32(5) \"PE\"\n"
    "  signature 50 at 0 \"GIFPK\" and at 5 onward \"JAR\"\n";

typedef union { size_t size; max_align_t aligned; } Header;

static size_t in_use, peak, resizes;

static void *resize(void *block, size_t size) {
  Header *header = block ? (Header *)block - 1 : NULL;
  if (header) in_use -= header->size;
  header = realloc(header, sizeof *header + size);
  assert(header);
  header->size = size;
  in_use += size;
  resizes++;
  if (in_use > peak) peak = in_use;
  return header + 1;
}

static void *allocate(size_t size) { return resize(NULL, size); }
static void *allocate_zeros(size_t size) { return memset(allocate(size), 0, size); }

static void release(void *block) {
  Header *header = (Header *)block - 1;
  in_use -= header->size;
  free(header);
}

static gate_Bytes text(const char *s) { return (gate_Bytes){(const uint8_t *)s, strlen(s)}; }

// Pushes up to 16 MiB that begin with `start`, and returns the most memory that this took at once.
static size_t measure(const gate_Policy *policy, const char *name, const char *start, size_t chunk_size,
                      gate_Status expected) {
  static char file[16 << 20];
  strncpy(file, start, 64);

  size_t before = peak = in_use;
  gate_Download download;
  gate_Download_new(policy, text(name), &download);

  for (size_t at = 0; at + chunk_size <= sizeof file; at += chunk_size) {
    gate_U8ListOrRejection released = gate_Download_push(&download, (gate_Bytes){(uint8_t *)file + at, chunk_size});
    if (released.kind != gate_U8ListOrRejection_ok) break;
    gate_drop_U8List(&released.ok);
  }

  assert(gate_Download_status(&download) == expected);
  assert(expected == gate_Status_paused || in_use - before <= SMALL);
  gate_drop_Download(&download);
  assert(in_use == before);
  return peak - before;
}

static gate_Policy policy_with(uint32_t look_limit) {
  const gate_Rule rules[] = {
      {.category = {(uint8_t *)"pictures", 8, 0}, .action = gate_Action_allow},
      {.category = {(uint8_t *)"programs", 8, 0}, .action = gate_Action_block},
  };
  gate_PolicyOrBadPolicy made = gate_Policy_new(text(table), (gate_RuleSlice){rules, 2}, look_limit);
  assert(made.kind == gate_PolicyOrBadPolicy_ok && in_use > 0);
  return made.ok;
}

// A file with this start is held for as long as the limit allows.
static void test_held_to_the_limit(const char *start, uint32_t look_limit, size_t chunk_size) {
  gate_Policy policy = policy_with(look_limit);
  resizes = 0;
  size_t taken = measure(&policy, "a", start, chunk_size, gate_Status_refused);
  assert(taken <= look_limit + chunk_size + SMALL);
  assert(resizes <= 200);  // Growing on every push would keep to the bound, but could copy far too much.
  gate_drop_Policy(&policy);
}

// Returns the most memory that's taken by a file which is held until it ends.
static size_t measure_whole(size_t size, uint32_t look_limit) {
  static uint8_t file[LIMIT] = "GIFPK";
  gate_Policy policy = policy_with(look_limit);
  size_t before = peak = in_use;
  gate_Download download;
  gate_Download_new(&policy, text("a"), &download);

  for (size_t at = 0; at < size; at += CHUNK) {
    gate_Bytes chunk = {file + at, size - at < CHUNK ? size - at : CHUNK};
    assert(gate_Download_push(&download, chunk).ok.size == 0);
  }

  gate_U8ListOrRejection released = gate_Download_finish(&download);
  assert(released.kind == gate_U8ListOrRejection_ok && released.ok.size == size);
  gate_drop_U8List(&released.ok);
  gate_drop_Download(&download);
  gate_drop_Policy(&policy);
  return peak - before;
}

// A download keeps no more after many renames, or a very long name, than with its first name.
static void test_renames(const gate_Policy *policy, const char *long_name, const char *start, gate_Status status) {
  size_t before = in_use;
  gate_Download download;
  gate_Download_new(policy, text("a.gif"), &download);
  gate_U8ListOrRejection released = gate_Download_push(&download, text(start));
  assert(released.kind == gate_U8ListOrRejection_ok && gate_Download_status(&download) == status);
  gate_drop_U8List(&released.ok);

  size_t with_one_name = peak = in_use;
  for (int i = 0; i < 100000; i++) {
    gate_NothingOrRejection blocked = gate_Download_rename(&download, text(i < 3 ? long_name : "a.exe"));
    assert((blocked.kind == gate_NothingOrRejection_ok) == (status == gate_Status_checking));
    assert(in_use <= with_one_name);
    assert(gate_Download_rename(&download, text("another name.gif")).kind == gate_NothingOrRejection_ok);
    assert(in_use <= with_one_name);
  }

  assert(peak <= with_one_name + SMALL);
  gate_drop_Download(&download);
  assert(in_use == before);
}

static size_t measure_file(const char *path) {
  static uint8_t chunk[CHUNK];
  FILE *file = fopen(path, "rb");
  assert(file);
  gate_Policy policy = policy_with(64 * LIMIT);
  size_t before = peak = in_use;
  gate_Download download;
  gate_Download_new(&policy, text("a"), &download);

  for (size_t size; (size = fread(chunk, 1, CHUNK, file)) > 0;) {
    assert(gate_Download_push(&download, (gate_Bytes){chunk, size}).kind == gate_U8ListOrRejection_ok);
  }

  assert(gate_Download_finish(&download).kind == gate_U8ListOrRejection_ok);
  gate_drop_Download(&download);
  assert(in_use == before);
  gate_drop_Policy(&policy);
  fclose(file);
  return peak - before;
}

int main(int argc, char **argv) {
  static const gate_Allocator counting = {allocate, allocate_zeros, resize, release};
  gate_use_allocator(&counting);
  if (argc == 2) {
    printf("%zu\n", measure_file(argv[1]));
    return 0;
  }

  gate_Policy policy = policy_with(LIMIT);
  assert(measure(&policy, "a", "GIF89a", CHUNK, gate_Status_passing) <= CHUNK + SMALL);
  assert(measure(&policy, "a", "unknown", CHUNK, gate_Status_paused) <= CHUNK + SMALL);

  const uint32_t limits[] = {9, 5000, 70000, LIMIT - 1, LIMIT, LIMIT + 1};
  const size_t chunk_sizes[] = {1, 3, 1500, CHUNK, LIMIT - 2, 3 * LIMIT};
  for (int i = 0; i < 6; i++) {
    for (int j = 0; j < 6; j++) {
      test_held_to_the_limit("GIFMZ\xff\xff\xff\xff", limits[i], chunk_sizes[j]);
      test_held_to_the_limit("GIFPK", limits[i], chunk_sizes[j]);
    }
  }

  const size_t sizes[] = {100, 4096, 100000, LIMIT - 1, LIMIT};
  for (int i = 0; i < 5; i++) assert(measure_whole(sizes[i], 64 * LIMIT) <= measure_whole(sizes[i], LIMIT));

  static char long_name[16 << 20];
  memset(long_name, 'a', sizeof long_name);
  strcpy(long_name + sizeof long_name - sizeof ".exe", ".exe");
  assert(measure(&policy, long_name, "GIF89a", CHUNK, gate_Status_refused) <= CHUNK + SMALL);
  test_renames(&policy, long_name, "GIFPK", gate_Status_checking);
  test_renames(&policy, long_name, "GIF89a", gate_Status_passing);
  test_renames(&policy, long_name, "unknown", gate_Status_paused);

  gate_drop_Policy(&policy);
  assert(in_use == 0);
  puts("The memory tests passed.");
}
