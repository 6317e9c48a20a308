// A stand-in for a server. Each pair of arguments, such as "idle 300", starts that many threads of
// one kind. It prints a line when they've started, and ends by itself after a minute.
#define _GNU_SOURCE
#include <pthread.h>
#include <sched.h>
#include <semaphore.h>
#include <stdio.h>
#include <stdlib.h>
#include <string.h>
#include <sys/prctl.h>
#include <time.h>
#include <unistd.h>

static sem_t named;
static pthread_attr_t attributes;

static void set_name(const char *stem, long number) {
  char name[64];
  snprintf(name, sizeof name, "%s-%ld", stem, number);
  prctl(PR_SET_NAME, name);
}

static void begin(const char *stem, void *number) {
  set_name(stem, (long)number);
  sem_post(&named);
}

// The parent of a vfork is in an uninterruptible wait, as if for a disk. That makes a thread busy
// without a processor, so the result doesn't depend on what else the machine is doing.
static void block_forever(void) {
  for (;;) {
    if (vfork() == 0) {
      prctl(PR_SET_PDEATHSIG, 9);
      sleep(60);
      _exit(0);
    }
  }
}

static void *idle(void *number) {
  begin("idle", number);
  for (;;) pause();
}

static void *disk(void *number) {
  begin("disk", number);
  block_forever();
  return NULL;
}

static void *shard(void *number) {
  begin("shard", number);
  if (number == 0) block_forever();
  for (;;) pause();
}

static void *spin(void *number) {
  begin("spin", number);
  for (;;) sched_getcpu();
}

static void *renamed(void *number) {
  begin("ping", number);
  for (;;) {
    set_name("pong", (long)number);
    set_name("ping", (long)number);
  }
}

// Runs for a second or two, and then replaces the process.
static void *usurper(void *number) {
  begin("usurper", number);
  for (time_t end = time(NULL) + 2; time(NULL) < end;) continue;
  execlp("sleep", "sleep", "60", (char *)NULL);
  exit(1);
}

static void *job(void *number) {
  set_name("job", (long)number);
  usleep(500);
  return NULL;
}

static void *spawner(void *number) {
  begin("spawner", number);
  for (long next = 0;; next++) {
    pthread_t thread;
    if (pthread_create(&thread, &attributes, job, (void *)next) == 0) pthread_join(thread, NULL);
  }
}

static const struct { const char *name; void *(*run)(void *); } kinds[] = {
  {"idle", idle}, {"disk", disk}, {"shard", shard},
  {"spin", spin}, {"renamed", renamed}, {"spawner", spawner}, {"usurper", usurper},
};

int main(int argc, char **argv) {
  int total = 0;
  for (int at = 2; at < argc; at += 2) total += atoi(argv[at]);
  sem_init(&named, 0, 0);
  pthread_attr_init(&attributes);
  pthread_attr_setstacksize(&attributes, 256 << 10);
  alarm(60);

  for (int at = 2; at < argc; at += 2) {
    for (size_t kind = 0; kind < sizeof kinds / sizeof *kinds; kind++) {
      if (strcmp(kinds[kind].name, argv[at - 1]) != 0) continue;
      for (long number = 0; number < atoi(argv[at]); number++) {
        pthread_t thread;
        if (pthread_create(&thread, &attributes, kinds[kind].run, (void *)number) != 0) return 1;
      }
    }
  }

  while (total-- > 0) sem_wait(&named);
  puts("started");
  fflush(stdout);
  for (;;) pause();
}
